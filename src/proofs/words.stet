// Facts about words, for the parser's claims.

part of parser

proof fn trimming_keeps_words(text: [u8]) { claim text.trim().word_list() == text.word_list() }

proof fn is_one_word(text: [u8]) {
  require text == "any" or parsed_int(text) is not none
  claim text.word_list() == [text]
}
