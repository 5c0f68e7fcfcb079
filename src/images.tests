import ./helpers { sample_image }

test "an image reads back, and is small" {
  image = sample_image()
  expect decode(encode(image)) == image
  expect encode(image).size < 800
}

test "an image that's cut short or has any byte changed is refused" {
  var file = encode(sample_image())
  for at in 0..file.size {
    expected: Damage = if at < 4 { :not_an_image } else { :bad_checksum }
    expect refusal(file[..at]) == expected
    file[at] ^= 0x10
    expect refusal(file) == expected
    file[at] ^= 0x10
  }
}

fn refusal(file: [u8]) -> Damage? {
  _ = decode(file) catch damage { return damage }
  none
}

type Flaw =
  | no_processes
  | own_parent
  | zombie_parent
  | unissued_id
  | zombie_with_task
  | missing_page
  | page_past_end
  | missing_file
  | missing_pipe
  | two_read_ends
  | missing_open_file
  | repeated_descriptor
  | unknown_mapping
  | outside_code
  | missing_text

test "a good checksum doesn't excuse a reference that leads nowhere" {
  var image = sample_image()
  var task = try image.processes[0].task
  flaw = each(Flaw.all)
  match flaw {
    :no_processes => image.processes.clear()
    :own_parent => image.processes[1].identity.parent = 3
    :zombie_parent => {
      image.processes[1] = SavedProcess {
        identity: Identity { ..image.processes[2].identity, pid: 3 },
        task: none,
      }

      image.processes[2].identity.parent = 3
    }
    :unissued_id => image.processes[1].identity.group = image.next_pid
    :zombie_with_task => image.processes[1].identity.exit_status = 0
    :missing_page => task.runs[0].first_stored = image.pages.size
    :page_past_end => image.disk[0].runs[0].first_page = 1
    :missing_file => image.open_files[1].target = :disk(1)
    :missing_pipe => image.pipes.clear()
    :two_read_ends => image.open_files[3].mode = :read
    :missing_open_file => task.descriptors[0].file = 4
    :repeated_descriptor => task.descriptors[1].descriptor = 0
    :unknown_mapping => task.mappings[0].file = 1
    :outside_code => task.context.next_instruction = image.program.code.size + 1
    :missing_text => image.program.texts.clear()
  }

  if flaw != :no_processes { image.processes[0].task = task }
  expect decode(encode(image)) fails :inconsistent
}
