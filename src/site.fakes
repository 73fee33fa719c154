// The fakes that every scene needs. A file of scenes gets them by saying `with site`.
import keys { FakeKeys }
import server/scenarios

with scenarios

// The test database accepts any client, so its password is empty.
with Keys, KeyChecks = FakeKeys.with_keys([("DATABASE_URL", "".bytes)])
