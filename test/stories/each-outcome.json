{"width": 128, "height": 96, "grid": 48, "fps": 10, "seed": 3, "source": {"x": 22.3, "y": 88.1},
 "shapes": [
  {"name": "boxes", "outline": "M10 30h40v40H10z M90 20h16v16H90z", "threshold": 73,
   "allowance": 9, "release": 0.1},
  {"name": "bar", "outline": "M40 10h70v25H40z", "allowance": 1, "hold": 4, "release": 0},
  {"name": "dot", "outline": "M5 5h12v12H5z", "allowance": 0.5, "hold": 0.5}
]}
