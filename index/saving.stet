// Saves and loads an index. saved.stet has the envelope around its body.

part of index

// Returns the index as bytes, to ship with an app. The same map and pharmacies give the same bytes.
// Their body has the directory, any distances, and then the tree.
pub fn Index.to_bytes(self) -> List<u8> {
  claim never panics
  claim terminates
  claim @is_saved_as(result)

  var bytes = saved.begin(@version())
  @directory.write(edit bytes)
  if @distances is some(distances) { distances.write(edit bytes) }
  @tree.packed.write(edit bytes)
  saved.seal(edit bytes, proof_only(@version()))
  bytes
}

fn Index.version(self) -> Version {
  if @has_distances() { saved.version_with_distances } else { saved.plain_version }
}

// Loads what `to_bytes` returned. All of it is checked here, so that a lookup doesn't have to.
pub fn Index.from_bytes(bytes: [u8]) -> Index fails BadIndex {
  claim never panics
  claim terminates
  claim if succeeds { saved.is_intact(bytes) }
  claim every index: Index {
    if index.is_saved_as(bytes) { succeeds and result == index }
  }

  (version, contents) = saved.unseal(bytes)
  var body = cursor.new(contents)
  read_body(edit body, version) catch cursor.Error(_) { fail BadIndex.malformed }
}

fn read_body(edit body: Cursor, version: Version) -> Index {
  claim every index: Index {
    if version == index.version() and old body.rest == index.body() { succeeds and result == index }
  }

  directory = Directory.read(edit body)
  distances = if version == saved.version_with_distances { Distances.read(edit body) } else { none }

  packed = if version == saved.first_version {
    version_1.read_tree(edit body, Rank(directory.numbers.size))
  } else {
    PackedTree.read(edit body, directory.numbers.size)
  }

  if not body.is_at_end() { fail BadIndex.malformed }
  tree = ListTree.of(packed) else fail BadIndex.malformed
  if not fit(distances, tree) { fail BadIndex.malformed }
  Index.of(tree, directory, distances)
}

// The rest is for the claims above.

spec fn Index.body(self) -> [u8] {
  @directory.saved_bytes() + (@distances?.saved_bytes() else []) + @tree.packed.saved_bytes()
}

pub spec fn Index.is_saved_as(self, bytes: [u8]) -> Bool {
  saved.is_sealed(bytes, @version(), @body())
}
