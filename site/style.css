@import "stet/look";

@palette { color: #a8323e; gray: warm }

:root {
  --font-heading: "Iowan Old Style", "Palatino Linotype", Palatino, Georgia, serif;
  --font-size: 0.875rem;

  /* The surface that the cloth and the printed pages lie on. */
  --table: light-dark(#ddd5c8, #38332f);
}
