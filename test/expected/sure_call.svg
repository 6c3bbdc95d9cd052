<svg xmlns="http://www.w3.org/2000/svg" width="506" height="310" viewBox="0 0 506 310" font-family="Helvetica, Arial, sans-serif" font-size="13" fill="#22262e">
<rect width="506" height="310" fill="white"/>
<text class="title" x="28" y="46" font-size="22"></text>
<g transform="translate(28 72)">
<g fill="#f4f5f7">
<rect x="335" y="0" width="106" height="36"/>
<rect x="335" y="72" width="106" height="36"/>
</g>
<g text-anchor="end"><text x="381" y="-28" font-size="14" font-weight="bold" fill="#1f66c1">Ann</text>
<text x="381" y="-13" font-size="11" fill="#667085">score</text>
<text class="score" x="381" y="22">0</text>
<text class="score" x="381" y="58">+1</text>
<text class="score" x="381" y="94">−2</text>
<text class="score" x="381" y="130">+1</text>
</g>
<g text-anchor="end"><text x="427" y="-28" font-size="14" font-weight="bold" fill="#c8501a">Bob</text>
<text x="427" y="-13" font-size="11" fill="#667085">score</text>
<text class="score" x="427" y="22">0</text>
<text class="score" x="427" y="58">−1</text>
<text class="score" x="427" y="94">+2</text>
<text class="score" x="427" y="130">−1</text>
</g>
<text x="0" y="-28" font-size="14" font-weight="bold" fill="#667085">chance</text>
<text x="0" y="-13" font-size="11" fill="#667085">card</text>
<text x="165" y="-28" font-size="14" font-weight="bold" fill="#c8501a">Bob</text>
<text x="165" y="-13" font-size="11" fill="#667085">reply</text>
<path d="M 179 22 A 14 14 0 0 1 193 36 L 193 108 A 14 14 0 0 1 179 122 L 179 122 A 14 14 0 0 1 165 108 L 165 36 A 14 14 0 0 1 179 22 Z" fill="none" stroke="white" stroke-width="6"/>
<path class="enclosure" d="M 179 22 A 14 14 0 0 1 193 36 L 193 108 A 14 14 0 0 1 179 122 L 179 122 A 14 14 0 0 1 165 108 L 165 36 A 14 14 0 0 1 179 22 Z" fill="#f8e9e2" stroke="#c8501a" stroke-width="1.2" stroke-dasharray="4 3"/>
<g class="dimmed branch" fill="#939aa7"><path d="M 179 36 H 193 C 211 36 211 54 229 54 H 335" fill="none" stroke="#d3d7de" stroke-width="1.6"/>
<text x="229" y="49">fold</text>
<text x="229" y="66" font-size="11" font-style="italic">worse than call</text></g>
<g class="dimmed branch" fill="#939aa7"><path d="M 179 108 H 193 C 211 108 211 126 229 126 H 335" fill="none" stroke="#d3d7de" stroke-width="1.6"/>
<text x="229" y="121">fold</text>
<text x="229" y="138" font-size="11" font-style="italic">worse than call</text></g>
<g class="branch"><path d="M 14 72 H 28 C 49 72 49 36 70 36 H 179" fill="none" stroke="#667085" stroke-width="1.6"/>
<text x="70" y="31">high</text>
<text class="percentage" x="149" y="31" font-size="11" text-anchor="end">25.0%</text></g>
<g class="branch"><path d="M 14 72 H 28 C 49 72 49 108 70 108 H 179" fill="none" stroke="#667085" stroke-width="1.6"/>
<text x="70" y="103">low</text>
<text class="percentage" x="149" y="103" font-size="11" text-anchor="end">75.0%</text></g>
<g class="branch"><path d="M 179 36 H 193 C 211 36 211 18 229 18 H 335" fill="none" stroke="#c8501a" stroke-width="1.6"/>
<text x="229" y="13">call</text></g>
<g class="branch"><path d="M 179 108 H 193 C 211 108 211 90 229 90 H 335" fill="none" stroke="#c8501a" stroke-width="1.6"/>
<text x="229" y="85">call</text></g>
<circle class="position" cx="14" cy="72" r="6" fill="white" stroke="#667085" stroke-width="1.6"/>
<circle class="position" cx="179" cy="36" r="9" fill="#c8501a"/>
<text x="179" y="40" font-size="11" font-weight="bold" text-anchor="middle" fill="white">1</text>
<circle class="position" cx="179" cy="108" r="9" fill="#c8501a"/>
<text x="179" y="112" font-size="11" font-weight="bold" text-anchor="middle" fill="white">1</text>
<text y="178" font-size="11" fill="#667085">Positions with the same number look the same to the player who is choosing.</text>
<circle class="key" cx="9" cy="201" r="9" fill="#c8501a"/>
<text x="9" y="205" font-size="11" font-weight="bold" text-anchor="middle" fill="white">1</text>
<text x="28" y="205">Bob has seen nothing</text>
</g>
</svg>
