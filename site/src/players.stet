// A player's badge and name, side by side. Put either view in an element that lays out a row.
import ./token { Token }
import ./words { Company }

// For a list that gives each player a line. It marks the reader, and `children` go under the name.
pub view PlayerLine(seat: Int, company: Company, children: view()) {
  <Token seat={seat} occupant={company.seats[seat]}/>
  <div class="details">
    <span class="seat-name">{company.seats[seat].name} <You seat={seat} company={company}/></span>
    children()
  </div>
}

// For a table's cell, or among other names. Any other attributes go on the name.
pub view PlayerTag(seat: Int, company: Company, marks_reader: Bool = false, ...bdi) {
  <Token seat={seat} occupant={company.seats[seat]}/>
  <span class="who">
    <bdi ...>{company.seats[seat].name}</bdi>
    if marks_reader { <You seat={seat} company={company}/> }
  </span>
}

view You(seat: Int, company: Company) {
  if seat == company.my_seat { <span>" (you)"</span> }
}
