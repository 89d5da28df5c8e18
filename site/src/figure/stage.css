.stage { position: relative; aspect-ratio: 640 / 440; container-type: inline-size; overflow: clip }
svg { display: block; width: 100% }
.held { cursor: grabbing; user-select: none; -webkit-user-select: none }
