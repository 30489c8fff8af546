// The engineers' list of servers.
import ../../src/servers
import ./layout { Field, Shell }

view Home() at "/" in Shell { <h1>"A Fairer Server for Us"</h1> }

view ServersScreen() at "/servers" in Shell {
  live listed = await Server.servers.list()

  <title>"Servers"</title>
  <h1>"Servers"</h1>
  <ul class="list">
    for server in @listed { <li>{server.name}</li> }
  </ul>
  <form
    on.submit={
      _ = await Server.servers.add(form)
      form.reset()
    }
  >
    <Field label="Name" name="name" required/>
    <button class="primary">"Add"</button>
  </form>
}
