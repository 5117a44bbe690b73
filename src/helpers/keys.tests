// What a terminal sends for each key. Tests write Enter and Tab as \r and \t.

pub const up = "\x1b[A"
pub const down = "\x1b[B"
pub const escape = "\x1b"
pub const backspace = "\x7f"
pub const interrupt = "\x03"  // Ctrl-C
pub const undo = "\x07"       // Ctrl-G
pub const quit = "\x11"       // Ctrl-Q
pub const reload = "\x12"     // Ctrl-R

pub type Printable = u8 where ' ' <= it <= '~'

// What a generated test may type. Each narrows this to the strokes that it's about.
pub type Stroke =
  | enter
  | tab
  | up
  | down
  | escape
  | backspace
  | undo
  | reload
  | fill
  | yes
  | no
  | letter
  | digit
  | wide
  | paste
  | whole_hold
  | char(Printable)

pub table sent_for(stroke: Stroke) -> Text {
  :enter      => "\r"
  :tab        => "\t"
  :up         => up
  :down       => down
  :escape     => escape
  :backspace  => backspace
  :undo       => undo
  :reload     => reload
  :fill       => "f"
  :yes        => "y"
  :no         => "n"
  :letter     => "a"
  :digit      => "3"
  :wide       => "株"
  :paste      => "\x1b[200~cf\x1b[201~"
  :whole_hold => "\ra\r300\r"
  :char(byte) => "{Char(byte)}"
}
