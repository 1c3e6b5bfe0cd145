// A call's salesperson. Anyone can take any name, but not a colleague's address, so it has both.
import ./wording

// Each is drawn in a box of its own, which nothing that's typed in or around it can turn backward.
pub view Salesperson(name: Str, address: Str) {
  <span class="salesperson">
    <bdi class="name">{wording.without_direction_marks(name)}</bdi>
    " "
    <bdi dir="ltr">"({address})"</bdi>
  </span>
}
