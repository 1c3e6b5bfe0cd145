// One call by itself, where an email or a row of past calls leads.
import ../../src/company
import ../../src/references
import ./call_card { CallCards }
import ./layout { Shell }

view CallScreen(id: Text) at "/calls/{id}" in Shell {
  live call = await Server.references.get(id)
  live calendar = await Server.company.calendar()

  <title>"{@call.customer} with {@call.terms.pitch.buyer}"</title>
  <header><h1>"A reference call"</h1></header>
  <CallCards listed={[@call]} today={@calendar.today}/>
}
