@import "stet/look";

@palette { color: #5fd4e8; gray: cool }

main { container-type: inline-size }
.map { position: relative; width: 100cqw; aspect-ratio: 3 / 2; background: #a4765a }
.map > * { position: absolute; inset: 0; width: 100%; height: 100% }
.map path { opacity: .4 }
.ground-steep { fill: red } .ground-crater { fill: violet } .ground-boulders { fill: cyan } .ground-slope { fill: yellow }
