// The symbols that stand for colors on a chart. They're drawn and not typed, since a missing font
// would print two different characters as the same empty box.

// Each outline is an SVG path that starts from the middle of a square 10 units wide. A chart takes
// them in this order, so those that are easiest to tell apart come first.
pub table Symbol | is_solid: Bool | outline: Str {
  dot            | true           | "m-3 0a3 3 0 1 0 6 0a3 3 0 1 0-6 0z"
  plus           | false          | "m-3 0h6m-3-3v6"
  triangle       | true           | "m0-3.2l3.4 6h-6.8z"
  box            | false          | "m-2.5-2.5h5v5h-5z"
  heart          | true           | "m0 3.3l-2.9-3.3a1.85 1.85 0 0 1 2.9-2.2a1.85 1.85 0 0 1 2.9 2.2z"
  cross          | false          | "m-2.5-2.5l5 5m0-5l-5 5"
  ring           | false          | "m-2.7 0a2.7 2.7 0 1 0 5.4 0a2.7 2.7 0 1 0-5.4 0z"
  diamond        | true           | "m0-3.7l3 3.7l-3 3.7l-3-3.7z"
  equals         | false          | "m-2.8-1.3h5.6m-5.6 2.6h5.6"
  star           | true           | "m0-3.7l1 2.6l2.8 .1l-2.2 1.8l.8 2.7l-2.4-1.6l-2.4 1.6l.8-2.7l-2.2-1.8l2.8-.1z"
  letter_v       | false          | "m-2.6-2.7l2.6 5.4l2.6-5.4"
  block          | true           | "m-2.8-2.8h5.6v5.6h-5.6z"
  wave           | false          | "m-3.2 .6q1.6-3.6 3.2-.6t3.2-.6"
  hourglass      | true           | "m-2.8-3.2h5.6l-5.6 6.4h5.6z"
  letter_t       | false          | "m-2.6-2.7h5.2m-2.6 0v5.6"
  moon           | true           | "m2.4-3a3.4 3.4 0 1 0 0 6a3.4 3.4 0 0 1 0-6z"
  open_triangle  | false          | "m0-2.8l3 5.3h-6z"
  letter_z       | false          | "m-2.3-2.7h4.6l-4.6 5.4h4.6"
  checker        | true           | "m-3.2-3.2h3.2v6.4h3.2v-3.2h-6.4z"
  arrow_up       | false          | "m0 3v-6m-2.4 2.4l2.4-2.4l2.4 2.4"
  point          | true           | "m-1.2 0a1.2 1.2 0 1 0 2.4 0a1.2 1.2 0 1 0-2.4 0z"
  letter_h       | false          | "m-2.2-2.8v5.6m4.4-5.6v5.6m-4.4-2.8h4.4"
  pillar         | true           | "m-1.1-3.4h2.2v6.8h-2.2z"
  open_diamond   | false          | "m0-3.2l2.8 3.2l-2.8 3.2l-2.8-3.2z"
  letter_u       | false          | "m-2.2-2.8v3.4a2.2 2.2 0 0 0 4.4 0v-3.4"
  bow            | true           | "m-3.3-2.7v5.4l6.6-5.4v5.4z"
  hash           | false          | "m-1.2-3.1v6.2m2.4-6.2v6.2m-4.3-4.3h6.2m-6.2 2.4h6.2"
  letter_l       | false          | "m-1.8-2.9v5.6h4.2"
  funnel         | true           | "m0 3.2l3.4-6h-6.8z"
  letter_s       | false          | "m2-2.7h-2.7a1.35 1.35 0 0 0 0 2.7h1.4a1.35 1.35 0 0 1 0 2.7h-2.7"
  bar            | true           | "m-3.4-1.1h6.8v2.2h-6.8z"
  arrow_right    | false          | "m-3 0h6m-2.4-2.4l2.4 2.4l-2.4 2.4"
  letter_e       | false          | "m2.1-2.7h-4.1v5.4h4.1m-4.1-2.7h3.3"
  dome           | true           | "m-3.5 1.8a3.5 3.8 0 0 1 7 0z"
  letter_m       | false          | "m-2.7 2.7v-5.4l2.7 3.6l2.7-3.6v5.4"
  angle          | false          | "m2.4-2.7l-5 2.7l5 2.7"
  flag           | true           | "m-2.5-3.4l5.8 2.2l-4.6 1.9v2.7h-1.2z"
  letter_k       | false          | "m-2-2.8v5.6m4.2-5.6l-3.6 2.8l3.6 2.8"
  colon          | true           | "m-1.2-3.2h2.4v2.4h-2.4zm0 4h2.4v2.4h-2.4z"
  letter_r       | false          | "m-2 2.8v-5.6h2.4a1.6 1.6 0 0 1 0 3.2h-2.4m2.2 0l2 2.4"
}

test "no two symbols are drawn alike" {
  expect Set.of(Symbol.all.map(symbol => "{symbol.outline}")).size == Symbol.all.size
}
