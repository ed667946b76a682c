// What the remnant is, and how the work on it stands.
import ./book { Remnant }

pub view Brief(remnant: Remnant, number: Int, pieces: Int, target: Int, price: Int) {
  <header>
    <hgroup>
      <h2>"{remnant.title} " <small>"No. {number} · {remnant.cloth.label}"</small></h2>
      <p>{remnant.note}</p>
    </hgroup>
    <dl>
      <div><dt>"Pieces"</dt><dd class.over={pieces > target}>{pieces}</dd></div>
      <div><dt>"Target"</dt><dd>{target}</dd></div>
      <div><dt>"Price"</dt><dd>"£{price}"</dd></div>
    </dl>
  </header>
}
