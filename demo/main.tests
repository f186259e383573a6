import system { FakeStdout }

test "the third result rises, holds its lead, and then gives way to a new habit" {
  var stdout = FakeStdout.new()
  with Console = edit stdout { main() }
  expect stdout.out.utf8_lossy().trim_end() == """
    At first                    fi  File: Open, Filter Lines, Find in Files
    Find picked 1 time          fi  File: Open, Find in Files, Filter Lines
    Find picked 2 times         fi  File: Open, Find in Files, Filter Lines
    Find picked 3 times         fi  File: Open, Find in Files, Filter Lines
    Find picked 4 times         fi  Find in Files, File: Open, Filter Lines
    Find picked 5 times         fi  Find in Files, File: Open, Filter Lines
    A shorter query             f   Find in Files, File: Open, Filter Lines
    Three weeks later           fi  Find in Files, File: Open, Filter Lines
    Filter picked 1 time        fi  Find in Files, Filter Lines, File: Open
    Filter picked 2 times       fi  Filter Lines, Find in Files, File: Open
    Filter forgotten            fi  Find in Files, File: Open, Filter Lines
    """
}
