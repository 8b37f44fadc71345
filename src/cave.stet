// A cave as it's saved.
import server/store
import ../share/setup { Setup }

pub data Cave { setup: Setup, host_id: Text }

pub data CaveIndexes { unfinished: store.Index<Text> }

pub CaveIndexes is store.Indexes<Text, Cave> {
  fn add_keys(edit self, _id: Text, cave: Cave) { @unfinished.add(cave.host_id) }
}
