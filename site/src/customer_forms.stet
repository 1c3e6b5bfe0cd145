// The screens where an account manager adds a customer, and edits one.
import editing { Draft }
import router
import ../../src/book { Categories }
import ../../src/customers { Listing }
import ./category_field { CategoryField }
import ./layout { Field, Shell }

view NewCustomer() at "/customers/new" in Shell {
  live known = await Server.book.categories()
  var draft = Draft<Listing>.blank()

  <title>"Add a customer"</title>
  <header><h1>"Add a customer"</h1></header>
  <form
    class="card long-form"
    edits={edit @draft}
    key={1}
    on.submit={
      id = await Server.customers.add(form)
      router.push("/customers/{id}")
    }
  >
    <ListingFields listing={edit @draft} known={@known}/>
    <footer>
      <button type="button" on.click={router.push("/customers")}>"Cancel"</button>
      <button class="primary">"Add to the book"</button>
    </footer>
  </form>
}

view EditCustomer(id: Text) at "/customers/{id}/edit" in Shell {
  live known = await Server.book.categories()
  live saved = await Server.customers.get(id)
  var draft = Draft.of(@saved)

  <title>"Edit {@saved.profile.name}"</title>
  <header><h1>"Edit {@saved.profile.name}"</h1></header>
  <form
    class="card long-form"
    edits={edit @draft}
    key={id}
    on.submit={
      await Server.customers.update(id, form)
      router.push("/customers/{id}")
    }
  >
    <ListingFields listing={edit @draft} known={@known}/>
    <footer>
      <button type="button" on.click={router.push("/customers/{id}")}>"Cancel"</button>
      <button class="primary">"Save"</button>
    </footer>
  </form>
}

view ListingFields(edit listing: Draft<Listing>, known: Categories) {
  <hgroup><h2>"The customer"</h2><p>"Everyone in the company can see this."</p></hgroup>
  <div class="field-grid">
    <Field label="Company" value={edit @listing.profile.name} required autocomplete="off"/>
    <Field
      label="Calls per quarter"
      inputmode="numeric"
      value={edit @listing.profile.limit}
      required
    />
    <CategoryField
      label="Industry"
      known={known.industries}
      choice={edit @listing.profile.industry}
    />
    <CategoryField label="Product" known={known.products} choice={edit @listing.profile.product}/>
  </div>
  <label>
    "What they're happy to talk about"
    <textarea value={edit @listing.profile.talking_points}></textarea>
  </label>
  <hr/>
  <hgroup>
    <h2>"Who takes the calls"</h2>
    <p>"A salesperson sees this only after you've approved their call."</p>
  </hgroup>
  <div class="field-grid">
    <Field label="Name" value={edit @listing.contact.name} required autocomplete="off"/>
    <Field label="Job title" value={edit @listing.contact.job_title} autocomplete="off"/>
    <Field
      label="Email"
      type="email"
      value={edit @listing.contact.email}
      required
      autocomplete="off"
    />
    <Field label="Phone" type="tel" value={edit @listing.contact.phone} autocomplete="off"/>
  </div>
}
