.fringe { fill: none; stroke-width: 0.075; stroke-linecap: round }
