// How to reach the person who takes a customer's calls.
import icons { Icon }
import ../../src/records { Contact }

pub view ContactDetails(contact: Contact) {
  live address: Text = "{contact.email}"

  <address class="contact">
    <p>
      <Icon name={icons.user}/>
      <span>
        <strong>{contact.name}</strong>
        if not contact.job_title.is_blank() { ", {contact.job_title}" }
      </span>
    </p>
    <p>
      <Icon name={icons.mail}/>
      <a href="mailto:{@address}">{@address}</a>
    </p>
    if not contact.phone.is_blank() { <p><Icon name={icons.phone}/>{contact.phone}</p> }
  </address>
}
