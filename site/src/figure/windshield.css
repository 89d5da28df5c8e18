.windshield { display: block; width: 100%; margin-top: 1rem }
.mist { fill: #c3cdd6; fill-opacity: 0.72; fill-rule: evenodd }

.drop {
  fill: #dcecfa;
  fill-opacity: 0.55;
  stroke: #33506e;
  stroke-opacity: 0.55;
  stroke-width: 0.7;
}

.wiped { fill: none; stroke: #fff; stroke-opacity: 0.35 }
.wanted { fill: none; stroke: #1d2430; stroke-width: 2; stroke-dasharray: 6 5 }
.seal { fill: none; stroke: light-dark(#2b2a28, #57534b); stroke-width: 7 }
.blade { stroke: #15161a; stroke-width: 7; stroke-linecap: round }
.arm { stroke: var(--output-color); stroke-width: 5; stroke-linecap: round }
.shaft { fill: var(--sheet); stroke: var(--output-color); stroke-width: 6 }
