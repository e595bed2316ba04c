// The class that the page opens with.
import ./attempts { Attempt }
import ./coins { Batch, read_numbers }

// These two hundred numbers were made up for the page, in the way that a class might invent them.
pub const numbers = """
  372 849 517 263 938 147 685 729 453 816 297 534 761 183 947 628 359 712 486 273
  837 591 164 927 348 675 219 783 456 137 892 523 764 317 948 281 657 439 173 826
  597 342 718 963 254 687 129 473 835 247 619 758 392 867 143 574 928 361 787 492
  123 654 937 278 419 863 527 196 743 384 957 621 038 479 812 367 548 193 726 457
  981 234 567 328 769 413 897 152 643 987 276 531 847 369 724 158 693 427 007 583
  916 747 238 659 371 824 467 913 285 637 749 182 593 864 327 471 958 213 786 347
  629 854 197 438 763 521 977 314 687 249 873 156 737 428 961 583 217 694 345 879
  132 757 468 923 387 541 279 836 617 194 753 428 867 319 642 973 584 237 718 369
  420 851 697 143 926 357 782 513 248 679 831 467 192 753 624 987 338 571 829 163
  747 294 615 837 458 923 176 547 389 762 813 274 957 631 428 179 843 566 727 394
  """

pub const attempt = Attempt { coins: read_numbers(numbers).coins, seed: 1, from: "000", to: "999" }

// The same numbers with another range, or with none, are a try of the class's own.
pub fn is_example(batch: Batch) -> Bool { attempt.is_of(batch) }
