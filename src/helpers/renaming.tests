// Reading and changing a person's name.
import calls { Edit }
import server/scenarios { TestClient }
import ../account { UserName }

pub const taken = "Someone else already has that name."

pub fn name_of(person: TestClient) -> UserName { person.send(Server.account.me()).name }

pub fn rename(person: TestClient, name: UserName) {
  _ = person.send(Server.account.rename(Edit.of(name_of(person), name)))
}
