<svg xmlns="http://www.w3.org/2000/svg" viewBox="0 0 3 3">
  <path d="M0 0h3v3H0z" fill="#f0e5cb"/>
  <path d="M0 0h1v3H0zM2 0h1v3H2z" fill="#853c18" opacity=".6"/>
  <path d="M0 0h3v1H0zM0 2h3v1H0z" fill="#853c18" opacity=".6"/>
</svg>
