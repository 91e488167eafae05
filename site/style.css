@import "stet/look";
@import "./styles/art.css";

@palette { color: #c2502f; gray: warm }

:root {
  --ink: #43322f;
  --paper: #fbf4e4;
  --serif: "Iowan Old Style", "Palatino Linotype", Palatino, Georgia, "Liberation Serif", serif;
  --font-heading: var(--serif);
}

@media (prefers-reduced-motion: reduce) {
  * { animation: none !important; transition: none !important }
}
