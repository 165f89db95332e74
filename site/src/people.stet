// A person's row, in any list with the class `people`.
import avatar { Avatar }

// The children, such as a button, go at the row's end.
pub view PersonRow(name: Str, label: view() = view() { {name} }, children: view()) {
  <li>
    <Avatar name={name}/>
    <div class="name">label()</div>
    children()
  </li>
}

// For a label that has more than the name in it.
pub view BoldName(name: Str, is_me: Bool) {
  <strong>{name}</strong>
  if is_me { <span class="muted">" (you)"</span> }
}
