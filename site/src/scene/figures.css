text { text-anchor: middle; font-weight: 800; fill: var(--ink); }

.line, .eyes { fill: none; stroke: var(--ink); stroke-width: 1.4; stroke-linecap: round; }
.eyes { stroke-width: 3.2; }
.shadow { fill: #3b2a1430; }
.legs { stroke: #37404a; stroke-width: 7; stroke-linecap: round; }
.sun-hat { fill: #f7ebcb; stroke: #a98c55; }
.suitcase { fill: #96603a; stroke: #5b371f; stroke-width: 2; stroke-linejoin: round; }
.camera { fill: var(--ink); stroke: var(--ink); }
.lens { fill: var(--echo); }

.coat, .skin { stroke: #7c5408; stroke-width: 1.5; stroke-linejoin: round; transition: fill 0.8s; }
.coat { fill: var(--coat); }
.skin { fill: #efbf96; }
.glasses { fill: #ffffffb0; stroke: var(--ink); stroke-width: 1.3; }
.numeral { font-size: 19px; }
.echo { opacity: 0.85; }
.echo .coat { fill: var(--echo); stroke: #39758c; }
.echo .skin { fill: #e2f2f7; stroke: #39758c; }
.echo .legs { stroke: #6aa0b4; }

.booklet rect { fill: #fffdf6; stroke: var(--ink); stroke-width: 1.4; }
.booklet.complete rect { fill: #d6f7d9; }
.booklet text { font-size: 14px; }
.booklet circle { fill: none; stroke: var(--stamp); stroke-width: 0.8; }
.booklet .given { fill: var(--stamp); }
