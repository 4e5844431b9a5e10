// The first screen: the bathrooms that someone has a part in.
import ../../src/bathrooms
import ./layout { Field, Shell }

view HomeScreen() at "/" in Shell {
  live mine = await Server.bathrooms.list()

  <title>"Your bathrooms"</title>
  <main class="flow">
    <h1>"Your bathrooms"</h1>
    if @mine.is_empty() {
      <p class="empty">"You have no bathrooms yet."</p>
    }
    <ul class="bathrooms cards">
      for bathroom in @mine {
        <li class="card"><h2>{bathroom.name}</h2></li>
      }
    </ul>
    <form
      class="card"
      on.submit={
        _ = await Server.bathrooms.add(form)
        form.reset()
      }
    >
      <Field label="Bathroom's name" name="name" placeholder="Upstairs bathroom" required/>
      <button class="primary">"Add bathroom"</button>
    </form>
  </main>
}
