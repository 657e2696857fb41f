// What this run knows about the steps file, and so when a save or `q` has to ask first. There are
// no ports here: src/saving.stet looks at the file, and says what it found.
import ./plan { Plan }
import ./steps_file

type Contents = Frozen<List<u8>>

// What a save may replace without asking.
type Consent =
  | nothing
  | own_steps              // the file as it's known, since that's just this block's steps
  | asked_about(Contents)  // nothing, until the quilter agrees to lose these
  | agreed_to(Contents)    // just these, and no others that came while she was being asked

// `known` is the file as this run loaded or last saved it, if there was one.
pub type SavedSteps { known: Contents?, consent: Consent }

// What's there when the file is looked at again.
pub type Found = missing | unreadable | holding(List<u8>)

pub fn SavedSteps.no_file() -> SavedSteps { SavedSteps { known: none, consent: :nothing } }

// The file has just been loaded or saved, and has these contents. They're the plan's own steps
// unless they're another block's, or they or the block have been edited.
pub fn SavedSteps.of(take contents: List<u8>, are_own: Bool) -> SavedSteps {
  SavedSteps { known: Frozen.of(contents), consent: if are_own { :own_steps } else { :nothing } }
}

pub fn SavedSteps.may_replace(self, found: [u8]) -> Bool {
  match @consent {
    :nothing | :asked_about(_) => false
    :own_steps => @is_known(found)
    :agreed_to(contents) => contents[..] == found
  }
}

pub fn SavedSteps.ask_about(edit self, take found: List<u8>) {
  @consent = :asked_about(Frozen.of(found))
}

pub fn SavedSteps.agree(edit self) {
  :asked_about(contents) = @consent else panic("there's nothing to replace")
  @consent = :agreed_to(contents)
}

// Whether the plan is saved, and the file is still as this run left it. `look` is called only if
// the plan is saved.
pub fn SavedSteps.is_safe_to_quit(self, plan: Plan, look: fn() -> Found) -> Bool {
  @is_up_to_date(plan) and match look() {
    :missing => @known is none
    :unreadable => false
    :holding(contents) => @is_known(contents)
  }
}

// A plan with no joins needs no file. Steps are also out of date if the block has been edited.
fn SavedSteps.is_up_to_date(self, plan: Plan) -> Bool {
  if @known is none { return plan.outline.loose.size == plan.outline.patch_count }
  @is_known(steps_file.write(plan).bytes)
}

fn SavedSteps.is_known(self, contents: [u8]) -> Bool {
  @known is some(known) and known[..] == contents
}
