# When devices disagree
Two seeds use the same versions for different changes, and so do an old copy and its original. [The rules for safe use](../README.md#using-it-safely) prevent that. This page says what happens when one was broken, and how to keep your data.

## When a replica refuses a merge
An old copy may refuse a snapshot that shows what its original went on to do, with `VersionAhead`. That can stop after one write, since an event can raise a count by any amount.

A snapshot whose version is before or equal to its receiver's has no news, so it may not remove a value. If it would, the merge fails with `Diverged`, and nothing changes. The failure doesn't say which side is at fault, and trying again won't help. The other side may fail with `VersionAhead` instead. Stop syncing the two, as a later snapshot could get through. To keep both devices' values:
- **If they were seeded separately,** choose one seed to keep. Replace every replica that came from the other, as below, and drop any of their messages that are still on the way.
- **If one is an old copy,** replace that one, and any that were forked from it since.
- **If neither can be so,** this snapshot or an earlier one was false or damaged. Drop it, and replace any replica that took one.

## Replacing a replica
The old one can still be read. Don't change it, merge into it, fork it or join it, and send nothing from it. Drop any tickets and messages that were saved with it. Get a new fork from a healthy device, and carry the values over as new writes that replace nothing:

```stet
var fresh = healthy.fork()
for key in old_copy.keys() {
  for each in old_copy.get(key) {
    is_there = fresh.get(key).any(held => held.value == each.value)
    if not is_there { fresh.write_over(key, each.value, []) }
  }
}
```

Compare the values, since their versions can't be trusted. This also brings back any that others have replaced or deleted since the backup, and doesn't carry the old copy's deletions. So have someone look over the result, and then throw the old copy away. If no healthy device is left, carry the values to a new seed instead, replace every other replica from that, and accept no earlier message.

## What goes unnoticed
All that's said of snapshots here and above goes for updates too, and a join merges in the same way. A merge believes a snapshot that has any news, and takes any value that it has heard of and lacks as removed. **So a bad one can still lose data without any error,** and the loss spreads to every device that syncs with its receiver.
- **Another seed's snapshot is accepted if it has news, and none is in the receiver's portion,** which can happen once the receiver has forked. It can remove the receiver's values. To rule that out, save a random id with each seed, and compare ids before you merge.
- **A snapshot with no news is accepted if it would remove nothing,** even from another seed or an old copy. Its own values then pass for removed, and never arrive, so a join loses them for good. Where both sides have a value under the same key and version, each keeps its own.
- **An old copy's snapshot isn't refused by other devices once it has news.** Its new writes can pass for ones that were already removed, and it can remove the values that its original wrote after the backup. If the original has forked since, the backup still owns the new device's portion, and can remove that device's writes too. Devices with equal versions may then read differently.
- **A false snapshot that claims some news can remove every value, or plant its own.** It can also claim counts in another device's portion. That device then refuses the snapshots of everyone who took it, and the others can take its next writes for ones that were removed.

## When a stamp refuses a version
Only a stamp's own events raise the counts in its portion. So `VersionAhead` means that the stamp is an old copy, such as a restored backup, or that the version is false. Nothing has changed. Observe a message's version before you compare it or use its data, and after a refusal do neither.

- **If the stamp can't be an old copy,** the version is forged or damaged. Drop the message, and go on.
- **If it may be one,** stop recording events with it. Throw it away without joining it, and get a new fork from a healthy device. That's always safe, though the old portion is never rejoined.
- **If you know that the original is gone,** and you hold the newest version that it gave out, call `stamp.recover_from(version)` and go on. Don't do that if the original forked or retired after the copy was made, since another stamp then owns some of the same portion. Nor does it help a fork of the old copy, which has to be thrown away. Never call it just because `observe` failed.

The changes that an old copy has already made have counts that were given out twice, so they can pass for old news. Once you have a new or recovered stamp, merge them with the other devices' data as you would a conflict, and record the result as a new event.

`join` notices an overlap between the two stamps that it's given, and `observe` notices some old copies, but nothing else checks. `join` and `recover_from` believe every count, and `observe` believes all those outside the stamp's own portion. So its check has two limits.
- **An old copy that has caught up by its own events goes unnoticed,** since no version is ahead of it any more. One event can be enough, however far behind it was.
- **So does a forged count in another's portion.** The stamp takes it and passes it on, and that portion's owner then refuses the versions of everyone who has heard of it. If it's `9223372036854775807`, and reaches the owner by a join or a recovery, it stops the events in that piece for good.
