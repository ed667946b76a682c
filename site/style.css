@import "stet/look";

@palette { color: #9a4a22; gray: warm }

:root {
  --mat: #1d2826;
  --chalk: #f3ecd9;
  --font-heading: "Iowan Old Style", "Palatino Linotype", Palatino, Georgia, "Liberation Serif", serif;
}
main { height: 90dvh }
