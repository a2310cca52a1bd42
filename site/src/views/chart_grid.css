.chart { flex: none; width: 100% }

.fine { stroke: #555; stroke-width: 0.3 }

.heavy { stroke: black; stroke-width: 0.9 }

.border { fill: none; stroke: black; stroke-width: 1.6 }

.spread { fill: none; stroke-width: 7 }
