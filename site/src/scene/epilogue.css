.portrait > rect { fill: #fffaf0; stroke: #7a5638; stroke-width: 2.4; }
.crooked { rotate: 7deg; }
