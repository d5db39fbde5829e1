.chore { overflow-wrap: anywhere; white-space: normal }
