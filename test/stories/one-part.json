{"width": 128, "height": 96, "grid": 48, "fps": 12, "source": {"x": 22, "y": 88}, "shapes": [
  {"name": "moon", "outline": "M52 16A26 26 0 1 0 68 58A24 24 0 0 1 52 16z", "allowance": 6},
  {"name": "ring", "outline": "M50 10h50v50H50z M65 25v20h20V25z", "allowance": 6},
  {"name": "balloon", "threshold": 76, "allowance": 6,
   "outline": "M10 30h40v40H10z M40 37h70v8H40z M105 35h12v12h-12z M20 5h2v30h-2z"}
]}
