.board { fill: #cfe0ea; }
.hole { fill: #a9c2d2; }
.concrete { fill: #9aa6af; }
.tape { fill: #f2c230; }
.stripe { fill: #3a4650; }
.tools { fill: #7d98ab; }
.shelf { fill: #5d7688; }
