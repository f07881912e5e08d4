.known { margin: .15rem 0 0; font-size: .9em }
