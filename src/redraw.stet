// Draws characters again in their places, and leaves the terminal as the program had set it up.
import ./actions { Link }
import ./grid { Cell }
import ./output { Output }
import ./screen { Screen }
import ./style { Style }

// A row and a column.
pub type Place = (Int, Int)

// The parts of the terminal's state that change as cells are drawn.
type Brush { place: Place? = none, link: Link?, charset: u8 }

fn Brush.move(edit self, edit out: Output, place: Place) {
  if @place != place { move_cursor(edit out, place) }
  @place = place
}

fn Brush.load(edit self, edit out: Output, model: Screen, link: Link?, charset: u8) {
  if @link != link {
    out.insert("\u{1b}]")
    if link is some(body) { out.insert(body[..]) } else { out.insert("8;;") }
    out.insert("\u{1b}\\")
    @link = link
  }

  if @charset != charset {
    out.insert([0x1b, "()*+"[model.cursor.charset_slot], charset])
  }

  @charset = charset
}

fn Brush.draw(edit self, edit out: Output, model: Screen, place: Place) {
  cell = model.known.cell(place.0, place.1) else panic("only known cells are drawn")
  @put(edit out, model, place, cell)
}

fn Brush.put(edit self, edit out: Output, model: Screen, place: Place, cell: Cell) {
  claim out.pen == cell.shown and out.passed() == (old out).passed()

  @move(edit out, place)
  @load(edit out, model, cell.link, cell.charset)
  out.use_pen(cell.shown)

  // Without wrapping, tmux gives the last column's accents to the character before it.
  is_last = place.1 + cell.width == model.columns
  needs_wrap = is_last and not cell.marks.is_empty() and not model.has(:autowrap)
  if needs_wrap { out.insert("\u{1b}[?7h") }
  out.insert("{cell.char}{cell.marks}")
  if needs_wrap { out.insert("\u{1b}[?7l") }
  @place = (place.0, place.1 + cell.width)
}

// Whether the cursor could be put back afterward. A pending wrap can only be made again by printing
// the line's last character.
pub fn can_put_cursor_back(model: Screen) -> Bool {
  claim if model.doubt is none and model.cursor.has_sure_look() and model.cursor.wrap is :clear {
    result
  }

  model.doubt is none
    and model.cursor.has_sure_look()
    and (model.cursor.wrap is :clear
      or model.previous_column() is not none
      or model.ending is not none)
}

pub fn is_possible(model: Screen) -> Bool {
  claim if model.doubt is none and model.cursor.has_sure_look() and model.cursor.wrap is :clear {
    result == not model.is_shared()
  }

  not model.is_shared() and can_put_cursor_back(model)
}

// The terminal's own way to save the cursor isn't used, since the program may be using it.
pub fn cells(edit out: Output, model: Screen, places: [Place]) {
  require can_put_cursor_back(model)

  // Nothing is drawn but what the model has in that place, and only while it's sure of the cursor.
  claim before Brush.put(place: place, cell: cell) {
    model.doubt is none
      and (model.known.at(place.0, place.1) == cell
        or model.ending is some(ending)
          and place == (model.cursor.row, ending.column)
          and cell == ending.cell)
  }

  // None of these places is left out.
  claim every wanted in places {
    any Brush.put(place: place) returned _ { place == wanted }
  }

  claim out.passed() == (old out).passed()

  if places.is_empty() { return }

  cursor = model.cursor
  var brush = Brush { link: model.link, charset: cursor.charset() }
  if model.has(:insert) { out.insert("\u{1b}[4l") }

  // A pipeline's main screen may still be in origin mode, where a row's number would be misread.
  if model.is_shared() and places[0].0 == cursor.row {
    out.insert("\u{1b}[{places[0].1 + 1}G")
    brush.place = places[0]
  }

  for place in places { brush.draw(edit out, model, place) }

  // Ending with the previous character also lets an accent that's still to come join it.
  if model.previous_column() is some(column) {
    if places.last() != (cursor.row, column) { brush.draw(edit out, model, (cursor.row, column)) }
  } else if model.ending is some(ending) {
    brush.put(edit out, model, (cursor.row, ending.column), ending.cell)
    for (erasure, pen) in ending.erasures {
      out.use_pen(pen)
      out.insert(if erasure is :rest_of_line { "\u{1b}[K" } else { "\u{1b}[J" })
    }
  } else {
    brush.move(edit out, (cursor.row, cursor.column))
  }

  brush.load(edit out, model, model.link, cursor.charset())
  if model.has(:insert) { out.insert("\u{1b}[4h") }
}

pub fn move_cursor(edit out: Output, place: Place) {
  claim out.passed() == (old out).passed() and out.pen == (old out).pen

  out.insert("\u{1b}[{place.0 + 1};{place.1 + 1}H")
}

// Makes a character wrap the line in the program's own pen, and goes back to draw over it.
pub fn wrap_with(edit out: Output, char_bytes: [u8], own: Style) {
  claim out.passed() == (old out).passed()

  out.use_pen(own)
  out.insert(char_bytes)
  out.insert("\r")
}
