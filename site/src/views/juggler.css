path { stroke-linecap: round; stroke-linejoin: round; }

.shadow { fill: #1c1230; opacity: 0.4; }
.socks { fill: none; stroke: #f3ecff; stroke-width: 7.5; }
.jeans { stroke: #232a55; stroke-width: 14; }
.hoodie { fill: #e9e3f7; }
.hood { fill: #cfc6e8; }
.sleeve { fill: none; stroke: #d6cdee; }
.strings { stroke: #a3557d; stroke-width: 0.9; }
.skin { fill: #d49a72; }
.hair { fill: #2a1620; }
.cheeks { stroke: #d97b69; stroke-width: 3.6; opacity: 0.6; }
.pupils { stroke: #2a1620; stroke-width: 2.3; }
.smile { fill: none; stroke: #2a1620; stroke-width: 0.9; }
