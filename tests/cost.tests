// What an edit costs should depend on the paint, and not on the size of the canvas.

import layers { Brush, Point, Rect, Stack }
import tasks

// A test fails if its work goes over these.
const modest = tasks.Limits { cpu: :total(10s), memory: 32 << 20 }

const pencil = Brush { ink: :color(255, 0, 0), radius: 3.0 }
const origin = Point { x: 0.5, y: 0.5 }
const corner = Rect { x: 0, y: 0, width: 1, height: 1 }

test "a layer of the largest canvas can be cleared" {
  tasks.isolated(limits: modest, () => {
    var stack = Stack(1 << 20, 1 << 20)
    id = stack.add_layer()
    stack.stroke(id, pencil, [origin])
    stack.fill(id, stack.canvas, :eraser)
    expect stack.picture(corner) == [0, 0, 0, 0]
    expect stack.undo() and stack.picture(corner) == [255, 0, 0, 255]
  })
}

test "the largest eraser can be dragged over a large canvas with little paint" {
  tasks.isolated(limits: modest, () => {
    var stack = Stack(1 << 16, 1 << 16)
    id = stack.add_layer()
    stack.stroke(id, pencil, [origin])
    stack.stroke(id, Brush { ink: :eraser, radius: 4095.0 }, [origin, Point { x: 9e3, y: 9e3 }])
    expect stack.picture(corner) == [0, 0, 0, 0]
    expect stack.undo() and stack.picture(corner) == [255, 0, 0, 255]
  })
}
