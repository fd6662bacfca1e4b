// How the board decides, in the words that a barber could say to a customer.
import widgets/shortcuts
import ../keys
import ../prompts
import ../rules/card { appointment_grace }

pub view Help() {
  <h2 id="prompt-title">"How the board decides"</h2>
  <ul>
    <li>
      "Cuts that are under way come first, then appointments and breaks, and then walk-ins in the order they came."
    </li>
    <li>
      "A later walk-in is only suggested first if that delays nobody. You can still seat anyone, and you'll see whom it delays."
    </li>
    <li>
      "An appointment that takes anyone only changes barber if that's sooner or gets it within hours, and delays no other appointment and no break."
    </li>
    <li>
      "A new customer is only taken if they'd be done by their barber's finish. Whoever is on the board keeps a time. To squeeze someone in, press Hours."
    </li>
    <li>
      "Someone who steps out keeps their place until the time you agreed. After that, they go to the end of the line."
    </li>
    <li>
      "An appointment is held for {appointment_grace} minutes. Press Arrived when they come in."
    </li>
    <li>
      "An appointment who's here early is suggested for their barber's empty chair, if that delays nobody. They keep their time if they'd rather wait."
    </li>
    <li>"Move a card to Done as the cut ends, and the board learns that barber's pace."</li>
  </ul>
  <shortcuts.Sheet commands={keys.commands}/>
  <footer><button autofocus on.click={prompts.close()}>"Close"</button></footer>
}
