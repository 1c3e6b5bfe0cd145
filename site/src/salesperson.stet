// A call's salesperson, by name and address.
import ../../src/account { NameAndAddress }
import ./wording

// Each is drawn in a box of its own, which nothing that's typed in or around it can turn backward.
pub view Salesperson(person: NameAndAddress) {
  <span class="salesperson">
    <bdi class="name">{wording.without_direction_marks(person.name)}</bdi>
    " "
    <bdi dir="ltr">"({person.address})"</bdi>
  </span>
}
