// A runner's number, drawn like the one that's pinned to their shirt.
pub view Bib(number: Int) { <span class="bib">"{number}"</span> }
