// A bill or a cost, with nothing rounded off. A part of a cent is shown as a fuel pump shows it.
import ../rules/earnings { bits_per_cent }
import ../words

pub view Money(bits: Int, ...span) {
  <span ...>
    {words.cents(bits / bits_per_cent)}
    if words.part_of_a_cent(bits) is some(fraction) { <sup>" {fraction}"</sup> }
  </span>
}
