<style>
.ink { color: #22346b }
.pencil { color: #4d4d52 }
.red { color: #c4202b }
.ink, .pencil, .red { fill: none; stroke: currentColor; stroke-linecap: round; stroke-linejoin: round }
.hand { stroke-width: 1.6 }
.firm { stroke-width: 1.8 }
.light { stroke-width: 1; opacity: 0.6 }
.dotted { stroke-width: 1.2; stroke-dasharray: 0.5 3.5; opacity: 0.8 }
.dashed { stroke-width: 1; stroke-dasharray: 6 5; opacity: 0.8 }
.stall { stroke-width: 1.5; opacity: 0.85 }
</style>
