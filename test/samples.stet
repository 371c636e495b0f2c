// Builds the clicks, keys, moves and copies that tests send. It's a plain module, because the
// scripts in test/ and slow/ use it too, and they can't import a .tests file.
import /src/clicks { Click }
import /src/geometry { AreaCopy, Offset, Point, Rect }
import /src/picture { Drawing }
import /src/wire { Message }

const usual_point: Point = Point { x: 10, y: 10 }

pub fn key_press(number: Size, key: u16, point: Point = usual_point) -> Message {
  :click(Click { number, point, control: :key(key), is_press: true })
}

pub fn key_release(number: Size, key: u16, point: Point = usual_point) -> Message {
  :click(Click { number, point, control: :key(key), is_press: false })
}

pub fn button_press(number: Size, point: Point = usual_point) -> Message {
  :click(Click { number, point, control: :button(1), is_press: true })
}

// The button goes down at each odd number, and up at each even one.
pub fn click_at(number: Size, point: Point) -> Click {
  Click { number, point, control: :button(1), is_press: number % 2 == 1 }
}

pub fn numbered_click(number: Size) -> Click {
  click_at(number, Point { x: 90, y: number % 0x1_00_00 })
}

pub fn numbered_clicks(first: Size, last: Size) -> List<Message> {
  List.filled_by(last + 1 - first, i => Message.click(numbered_click(first + i)))
}

pub fn move_to(x: Offset, y: Offset) -> Message { :pointer(Point { x, y }) }

pub fn copy_to(source: Rect, x: Int, y: Int) -> Drawing {
  :area_copy(AreaCopy { source, target: Rect(x, y, source.width(), source.height()) })
}
