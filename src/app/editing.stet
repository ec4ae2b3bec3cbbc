// The keys that edit the notes or move the caret.
part of app

pub type Command =
  | write(Char)
  | paste(Text)
  | delete_back
  | delete_forward
  | cut_line
  | put_back
  | undo
  | redo
  | left
  | right
  | down(rows: Int)
  | line_start
  | line_end
  | text_start
  | text_end
  | complete

// `columns` is the width that the notes wrap to.
pub fn App.run(edit self, command: Command, columns: Size) {
  // Moving the caret never changes the notes, and no edit passes for a save.
  claim if command is :left
      | :right
      | :down(_)
      | :line_start
      | :line_end
      | :text_start
      | :text_end {
    @notes.text == old @notes.text
  }

  claim @saved == old @saved and @has_moves_of(old self)

  // No report outlasts an edit, so none can be about earlier notes.
  claim @popup is not :report(_, _)
  claim @has_true_notice()

  (goal_column, last_cut) = (@goal_column.take(), @last_cut.take())
  had_menu = @popup is :menu(_)
  (@notice, @popup) = (:nothing, :closed)
  match command {
    :write(char) => @write(char)
    :paste(text) => @notes.insert_lines(text)
    :delete_back => @delete_back()
    :delete_forward => @notes.delete_forward()
    :cut_line => @cut_line(is_adding: last_cut == @notes.caret)
    :put_back => @notes.insert(@cut_lines)
    :undo => @notes.undo()
    :redo => @notes.redo()
    :left => @notes.move_to(@notes.previous_offset())
    :right => @notes.move_to(@notes.next_offset())
    :down(rows) => {
      column = goal_column else wrap.column_of(@notes.text, @notes.caret, columns)
      @notes.move_to(wrap.offset_below(@notes.text, @notes.caret, rows, column, columns))
      @goal_column = column
    }
    :line_start => @notes.move_to(@notes.line().start)
    :line_end => @notes.move_to(@notes.line().end)
    :text_start => @notes.move_to(0)
    :text_end => @notes.move_to(@notes.text.size)
    :complete => @complete()
  }

  // Typing narrows the menu, and anything else closes it.
  if had_menu and command is :write(_) | :delete_back and not @offered().is_empty() {
    @popup = :menu(Menu {})
  }
}

// A combo is closed as it's opened, so that the prose after the caret doesn't become part of it.
fn App.write(edit self, char: Char) {
  caret = @notes.caret
  if char == '{' {
    @notes.insert("\{}")
    @notes.move_to(caret + 1)
  } else if char == '}' and @notes.text.get(caret) == '}' {
    @notes.move_to(caret + 1)
  } else {
    @notes.type_char(char)
  }
}

fn App.delete_back(edit self) {
  (start, caret) = (@notes.previous_offset(), @notes.caret)
  if @notes.text.slice(start, caret + 1) == "\{}" { return @notes.replace(start, caret + 1, "") }
  @notes.delete_back()
}

// Lines that are cut one after another are put back together.
fn App.cut_line(edit self, is_adding: Bool) {
  line = @notes.line()
  start = max(line.start, @notes.start)
  end = if lines.after(@notes.text, line) is some(next) { next.start } else { line.end }
  if end == start { return }

  if not is_adding { @cut_lines.clear() }
  @cut_lines.add(@notes.text[start..end])
  @notes.replace(start, end, "")
  @last_cut = @notes.caret
}
