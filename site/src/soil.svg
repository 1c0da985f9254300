<svg xmlns="http://www.w3.org/2000/svg" width="420" height="360" fill="#e0a872">
  <path opacity=".022" d="M0 60q105-26 210 0t210 0v70q-105 30-210 0T0 130ZM0 250q105 22 210 0t210 0v36q-105-18-210 0T0 286Z"/>
  <g opacity=".06">
    <ellipse cx="34" cy="28" rx="5" ry="3"/>
    <ellipse cx="170" cy="92" rx="3" ry="2"/>
    <ellipse cx="296" cy="40" rx="2" ry="2"/>
    <ellipse cx="372" cy="164" rx="7" ry="4"/>
    <ellipse cx="385" cy="171" rx="3" ry="2"/>
    <ellipse cx="88" cy="196" rx="2" ry="2"/>
    <ellipse cx="226" cy="214" rx="4" ry="3"/>
    <ellipse cx="130" cy="322" rx="6" ry="3"/>
    <ellipse cx="322" cy="306" rx="2" ry="2"/>
  </g>
</svg>
