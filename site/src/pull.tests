fn pulled(x: F64, y: F64, width: F64) -> Strength? {
  Pull { pointer: 1, from: Vector {}, to: Vector { x, y }, width }.strength()
}

expect pulled(-16.0, 0.0, 1000.0) is none
expect pulled(-17.0, 0.0, 1000.0) == some(1)
expect pulled(0.0, 141.0, 1000.0) == some(50)
expect pulled(-900.0, 0.0, 1000.0) == some(100)

// A phone has less room to pull in.
expect pulled(-106.0, 0.0, 400.0) == some(50)
