.clearing { fill: none; stroke-width: 3.2 }
