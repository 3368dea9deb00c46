/* The hills run on past the drawing's box, to the edges of the window. */
.scenery { display: block; width: 100%; height: auto; overflow: visible }
.far-hill { fill: light-dark(#b5d29a, #2c4636) }
.near-hill { fill: light-dark(#8dbb74, #35583f) }
.leaves { fill: light-dark(#5d9a5c, #3f7050) }
.wall { fill: light-dark(#fbf3df, #8f8a86) }
.stone { fill: light-dark(#ddd3bd, #76747a) }
.window { fill: light-dark(#6f93a8, #ffd873) }
