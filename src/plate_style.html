<style>
text { font-family: Georgia, 'Times New Roman', serif; fill: #f4f0e2 }
.title { font-size: 15px; letter-spacing: 2.5px; text-anchor: middle }
.caption { font-size: 6px; font-style: italic; text-anchor: middle }
.sign { font-size: 3.9px; text-anchor: middle }
.key { font-size: 5px }
.note { font-size: 5px; fill: #9fc0de }
.steel { fill: none; stroke: #6f98bf; stroke-width: 0.5 }
.ink { fill: none; stroke: #f4f0e2; stroke-width: 0.6 }
.house { fill: #1b4168; stroke: #f4f0e2; stroke-width: 0.5; stroke-linejoin: round }
.pane { fill: none; stroke: #9fc0de; stroke-width: 0.35 }
.forge { fill: #f4f0e2 }
.rule { stroke: #2c5580; stroke-width: 0.35 }
.route { fill: none; stroke: currentColor; stroke-width: 1; stroke-linejoin: round }
.thread text { font-size: 4.2px; text-anchor: middle; fill: currentColor; stroke: #12304f; stroke-width: 1.5; paint-order: stroke }
</style>
