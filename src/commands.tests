expect program_name(["/usr/bin/grep", "-c", "word"]) == "grep"
expect program_name(["/usr/bin/python3.11", "-u", "split.py", "book"]) == "python3.11 -u split.py"
expect program_name(["sha256sum", "book"]) == "sha256sum"
expect program_name(["sh"]) == "sh"
expect program_name([]) is none
