.draggable { touch-action: none }
.grip { fill: transparent; stroke: #1446c0; stroke-width: 4; stroke-dasharray: 14 12; cursor: ns-resize }
.grip.chosen { stroke-width: 9; stroke-dasharray: none }
