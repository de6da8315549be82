# Adding a field to your values
If your app records its saved types with `stet accept`, then adding a field to a replica's values makes `stet check` fail with `old-bytes` errors about `Replica` and `Version`, even if the field is optional. The data is still readable, but Stet can't prove that it passes the checks that this package makes on reading. To get past that:
1. Before you add the field, see that `stet accept` passes as it is.
2. Add the field as an optional, such as `due: Text? = none`. Don't update this package or Stet in the same change.
3. Run the command below, with your own main file. Like the failing check, it takes about two minutes.
4. Commit saved/. Checks and releases now pass, at their usual speed.

```sh
stet accept src/main.stet from_deps/clocks_itc/replica.Replica:same from_deps/clocks_itc/itc.Version:same
```

If your saved types have snapshots or updates, add `from_deps/clocks_itc/replica.Snapshot:same` or `from_deps/clocks_itc/replica.Update:same` to that command. The errors give these words too, in case you added the package under another name.

Each `:same` is your word that a type reads old data as it did, and nothing verifies it. **It's safe if the package hasn't changed since step 1, and every old value still reads as your new type,** because the package's checks only look at keys and versions. Stet still refuses a required field or a renamed one. If an error names one of your own types, mend that type, and don't vouch for it or use `:lost`.

## Devices with the older app
Stet also warns that the older app drops the new field. A device with that app drops it from the JSON that it reads, and passes the value on without it. Its version is the same, so no later sync brings the field back. A `json.Unknown` field in the older type prevents that.
