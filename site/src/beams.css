.beam { fill: var(--tone); fill-opacity: 0.16; stroke: var(--tone); stroke-opacity: 0.3 }
.silence { fill: #ff7b7b1a; stroke: #ff9c9c; stroke-dasharray: 4 5 }
