import ./layout { Shell }

view HomeScreen() at "/" in Shell { <h1>"Get My Folder Back"</h1> }
