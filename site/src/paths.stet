// Turns cells and edges into the text of SVG paths, in which a cell is one unit wide.
import ./grid { Cell, Edge }

pub fn squares(cells: [Cell]) -> Text { cells.map(cell => "M{cell.x} {cell.y}h1v1h-1z").join("") }

// A small diamond in the middle of each cell.
pub fn dots(cells: [Cell]) -> Text {
  cells.map(cell => "M{cell.x} {cell.y}m.5 .35l.15 .15-.15 .15-.15-.15z").join("")
}

pub fn lines(edges: [Edge]) -> Text {
  edges
    .map(edge => "M{edge.second.x} {edge.second.y}{if edge.is_level() { "h1" } else { "v1" }}")
    .join("")
}

pub fn zigzags(edges: [Edge]) -> Text {
  level = "l.125-.08 .25 .16 .25-.16 .25 .16 .125-.08"
  upright = "l-.08 .125 .16 .25-.16 .25 .16 .25-.08 .125"
  edges
    .map(edge => "M{edge.second.x} {edge.second.y}{if edge.is_level() { level } else { upright }}")
    .join("")
}

// The edges that have one of these cells on just one side.
pub fn border(cells: [Cell]) -> List<Edge> {
  inside = Set.of(cells)
  var edges = List<Edge>()
  for cell in cells {
    for other in cell.neighbors() {
      if not inside.has(other) { edges.push(Edge.between(cell, other)) }
    }
  }

  edges
}

expect squares([Cell { x: 2, y: -1 }]) == "M2 -1h1v1h-1z"
expect lines(border([Cell { x: 2, y: 5 }])) == "M3 5v1M2 6h1M2 5v1M2 5h1"
expect border([Cell { x: 0, y: 0 }, Cell { x: 1, y: 0 }]).size == 6
