path { stroke-linecap: round; stroke-linejoin: round; }

.ceiling { fill: #191532; opacity: 0.86; }
.cornice { stroke: #8d82c4; stroke-width: 1.2; }
.skirting { fill: #625796; }
.floor { fill: #46304a; }
.rug { fill: #7a4668; }
.rug-ring { fill: none; stroke: #a8638a; stroke-width: 1.2; stroke-dasharray: 5 4; }

.sky { fill: #12173c; }
.moon { fill: #fbeec1; }
.stars { stroke: #fbeec1; stroke-width: 1.6; }
.roofs { fill: #0b0e28; }
.frame { fill: none; stroke: #7d73b3; stroke-width: 2.6; }
.curtain { fill: #a3557d; }

.wood { fill: #85596a; }
.drawer { fill: #966878; }
.knobs { stroke: #e8c79a; stroke-width: 4; }
.pillow { fill: #b9b0dd; }
.duvet { fill: #3d7f94; }
.stitching { stroke: #5b9cae; stroke-width: 1; stroke-dasharray: 2 3; }

.cat { fill: #d9925a; }
.tail { fill: none; stroke: #d9925a; stroke-width: 4.5; }
.eyes { fill: none; stroke: #56331f; stroke-width: 0.9; }

.poster { fill: #cdb896; }
.tent { fill: #b04f5f; }
.glow { fill: #ffd98a; opacity: 0.09; }
.shade { fill: #ffdf9e; }

.wire { fill: none; stroke: #1d1940; stroke-width: 0.8; }
.halos { stroke: #ffd98a; stroke-width: 9; opacity: 0.14; }
.bulbs { stroke: #ffe6ad; stroke-width: 3; }
