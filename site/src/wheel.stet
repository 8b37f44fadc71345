// The things that sit on a rack.
import ../../share/cheese { Cheese }
import ./token { Token }
import ./words { Company }

// A wheel of cheese in its owner's wax, which darkens as it ages.
pub view Wheel(cheese: Cheese, age: Int, company: Company) {
  <span class="wheel seat-{cheese.seat}" style.--ripeness="{min(age * 7, 100)}%">
    <b>"{age}"</b>
    <span class="owner"><Token seat={cheese.seat} occupant={company.seats[cheese.seat]}/></span>
  </span>
}

pub view Crate() { <span class="crate"></span> }
