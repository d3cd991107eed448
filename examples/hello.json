{
  "width": 640,
  "height": 360,
  "source": {"x": 320, "y": 340},
  "shapes": [
    {
      "name": "HELLO",
      "allowance": 10,
      "outline": "M70 80 h24 v48 h36 v-48 h24 v120 h-24 v-48 h-36 v48 h-24 Z M182 80 h74 v24 h-50 v24 h42 v24 h-42 v24 h50 v24 h-74 Z M284 80 h24 v96 h48 v24 h-72 Z M380 80 h24 v96 h48 v24 h-72 Z M468 140 a52 62 0 1 1 104 0 a52 62 0 1 1 -104 0 Z M493 140 a27 38 0 1 0 54 0 a27 38 0 1 0 -54 0 Z"
    },
    {
      "name": "heart",
      "allowance": 8,
      "outline": "M320 100 C350 30 450 50 440 130 C434 180 360 225 320 265 C280 225 206 180 200 130 C190 50 290 30 320 100 Z",
      "release": 3
    }
  ]
}
