{
  "width": 640,
  "height": 480,
  "length": 20,
  "source": [
    {"at": 0, "x": 110, "y": 440},
    {"at": 8, "x": 300, "y": 430},
    {"at": 20, "x": 150, "y": 450}
  ],
  "shapes": [
    {
      "name": "ship",
      "at": 7,
      "allowance": 6,
      "outline": "M190 282 L250 296 H440 L540 268 Q490 300 462 352 H240 Q204 326 190 282 Z M338 300 V52 L398 66 L350 84 V300 Z M366 100 Q462 170 486 256 Q420 252 366 274 Q384 190 366 100 Z M322 104 Q308 190 322 274 Q270 256 214 260 Q246 170 322 104 Z"
    },
    {
      "name": "whale",
      "at": 16,
      "allowance": 6,
      "outline": "M548 236 C548 176 490 158 426 162 C350 166 306 236 256 232 C230 230 218 208 216 186 C244 178 262 154 264 124 C236 128 210 138 198 158 C182 140 156 134 126 138 C134 166 156 184 182 188 C182 270 270 320 380 322 C374 340 360 354 342 364 C384 366 416 348 432 321 C500 318 548 296 548 236 Z M474 236 a12 12 0 1 1 24 0 a12 12 0 1 1 -24 0 Z M456 150 C452 120 436 104 404 104 C420 74 452 80 464 108 C476 76 510 72 526 100 C492 100 476 120 472 150 Z",
      "release": 3
    }
  ]
}
