# cascade

Settles each franchise branch's menu from the rules that head office, regions and owners write.
