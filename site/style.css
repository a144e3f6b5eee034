@import "stet/look";
@import "./styles/art.css";

@palette { color: #2f6b4f; gray: warm }

:root {
  --ink: #3b2616;
  --mother: #e58aa5;
  --father: #6fa9d8;
  --mutant: #b4dc4a;
  --strained: #f6b93b;
  --creaking: #e5483a;
}
