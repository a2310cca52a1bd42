.keyed { display: inline-flex; align-items: center; gap: 0.625em; vertical-align: middle }

.gauge {
  display: flex;
  width: 5em;
  height: 0.75em;
  overflow: hidden;
  border: var(--hairline) solid #8887;
  border-radius: 0.375em;
}

.gauge span {
  background-image: repeating-linear-gradient(
    115deg,
    #0000 0 calc(3 * var(--hairline)),
    #0002 0 calc(4 * var(--hairline))
  );
  forced-color-adjust: none;
}

h3 { margin: 0 0 0.25em; font-size: 1.125em; line-height: 1.3 }

h3:not(:first-child) { margin-top: 1em }

p { margin: 0 0 0.25em }
