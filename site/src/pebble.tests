expect nearest_place(Vector { x: 0.39 }) == (50, 90)
expect nearest_place(Vector { x: -5.0, y: -5.0 }) == (100, 225)
expect nearest_place(Vector { x: -0.001, y: 0.78 }) == (100, 0)
expect nearest_place(Vector { y: -0.03 }) == (0, 180)
