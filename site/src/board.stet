// The lit sign over the clerk's window.

pub view Board(caption: Str, text: Str, children: view()) {
  <div class="board">
    <div role="status">
      <p class="caption">{caption}</p>
      <p class="display">{text}</p>
    </div>
    children()
  </div>
}
